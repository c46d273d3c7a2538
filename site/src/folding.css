.unfold { font-size: 0.75rem }
