span { white-space: nowrap }
