.prop { position: absolute; width: 1px; height: 100dvh; visibility: hidden; }

@media print {
  .prop { display: none; }
}
