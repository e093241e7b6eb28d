.pooled { margin: 0; text-align: center }
