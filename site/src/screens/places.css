label { justify-self: center; align-items: center; min-height: 2.75rem }
