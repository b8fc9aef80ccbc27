.printed-name { display: none; min-width: 0; font-weight: 600; overflow-wrap: anywhere }

@media print { .printed-name { display: block } }
