.row { justify-content: center }
