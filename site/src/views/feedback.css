.feedback {
  display: grid;
  grid-template-columns: minmax(0, 1fr);
  gap: 1rem;
  overflow-wrap: anywhere;
}

header { display: flex; align-items: center; justify-content: space-between; gap: 1rem }
header button { flex: none }
h2 { font-size: 1.45rem; outline: none }

.marks { display: grid; gap: 0.6rem; margin: 0; padding: 0; list-style: none }
.marks li { display: grid; grid-template-columns: auto 1fr; gap: 0.6rem; margin: 0 }
