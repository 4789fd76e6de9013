.notes select { width: 22rem; max-width: 100%; margin-top: 0.3rem; text-overflow: ellipsis }
