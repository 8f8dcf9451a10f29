.planned {
  display: grid;
  grid-template-columns: minmax(5rem, 1fr) 3rem;
  align-items: center;
  text-align: right;
}
