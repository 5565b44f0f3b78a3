.row { --gap: 0; flex-wrap: nowrap; min-height: 2.75rem }
