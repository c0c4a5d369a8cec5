.titled.outcome { white-space: pre-line; }
