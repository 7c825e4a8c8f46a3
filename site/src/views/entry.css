.entry-buttons { display: inline-flex; gap: 0.15rem }
p { overflow-wrap: anywhere }
