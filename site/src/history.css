/* On a phone, where a screen has one column, this goes below the team and the deadlines. */
section { order: 1 }
