select { max-width: 12rem }
