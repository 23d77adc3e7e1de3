form, .alert { max-width: 48rem }
