select { width: auto }

@media screen {
  .sheets { display: grid; grid-template-columns: minmax(0, 52rem); justify-content: center; gap: 1.5rem }
}
