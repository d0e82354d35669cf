small { display: block; margin-block-start: 0.375rem }
