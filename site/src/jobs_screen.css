input { max-width: 20rem }

.plate, .part { white-space: normal; overflow-wrap: anywhere }
