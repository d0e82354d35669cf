small { display: block; margin-block-start: 0.375rem }
.alert { margin: 0; overflow-wrap: anywhere; white-space: pre-line }
