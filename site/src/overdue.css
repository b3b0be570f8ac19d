.overdue { --gap: .25rem }
