button { flex: 1; white-space: nowrap }
