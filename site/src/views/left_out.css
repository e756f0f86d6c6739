.unusable { margin: 0 }
