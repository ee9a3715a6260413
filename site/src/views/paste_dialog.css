h2 { overflow-wrap: anywhere }
textarea { min-height: 8rem; max-height: 40dvh }
