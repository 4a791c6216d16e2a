.list div { min-width: 0; overflow-wrap: anywhere }
