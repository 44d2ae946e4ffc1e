.birth { padding-block: 0.5rem 0 }
.birth p { display: flex; flex-wrap: wrap; gap: 0.5rem 1rem; align-items: center; justify-content: space-between }

@media print {
  .birth button { display: none }
}
