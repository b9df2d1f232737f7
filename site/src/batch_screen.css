.terms { white-space: pre-line }
