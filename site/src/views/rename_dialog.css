form { grid-template-columns: minmax(0, 1fr); overflow-wrap: anywhere }
small { display: block; margin-block-start: 0.375rem }
.alert { margin: 0; white-space: pre-line }
