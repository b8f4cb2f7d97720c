.stack > button { width: 100% }
