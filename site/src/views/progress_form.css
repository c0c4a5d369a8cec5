.expected, .still-counted { margin: 0; }
.checklist { columns: 15rem; width: 100%; }
.checklist label { padding-block: 0.2rem; break-inside: avoid; }
