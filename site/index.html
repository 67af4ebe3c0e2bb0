<!doctype html>
<html lang="en">
<head>
  <meta charset="utf-8">
  <meta name="viewport" content="width=device-width, initial-scale=1">
  <title>Percent of What</title>
  <meta name="description" content="A drill for market analysts: pick the base before you calculate.">
  %SCRIPTS%
  %STYLES%
</head>
<body></body>
</html>
