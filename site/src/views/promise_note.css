.promise { display: grid; font-size: 0.8125rem; line-height: 1.3; text-align: start; white-space: normal }
small { font-size: 0.75rem }
