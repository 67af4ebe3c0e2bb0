.trap-reveal {
  display: grid;
  gap: 0.3rem;
  padding: 1rem 1.25rem;
  border-radius: 0.6rem;
  background: light-dark(#1d2f42, #233a52);
  color: #f3f0e8;
}

.trap-reveal h3 { color: #a9c8e6 }
p { margin: 0 }

blockquote {
  margin: 0;
  padding: 0;
  border: 0;
  color: #ffb4ab;
  font: italic 1.5rem / 1.25 var(--font-heading);
}
