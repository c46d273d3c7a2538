.help { width: 38rem }
ol { display: grid; gap: 8px; margin: 0; padding-inline-start: 1.3em }
