.team li { align-items: start; flex-wrap: nowrap }
