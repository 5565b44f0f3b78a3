.row { --gap: 0; flex-wrap: nowrap }
