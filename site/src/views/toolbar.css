.toolbar { --gap: 0.25rem }
