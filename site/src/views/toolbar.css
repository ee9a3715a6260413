.toolbar { --gap: 0.25rem }

@media print {
  .toolbar { display: none }
}
