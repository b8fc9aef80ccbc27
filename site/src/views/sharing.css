button { flex: 1; white-space: nowrap }

@media print { .row { display: none } }
