label { justify-self: center }
.places { display: grid; gap: 0.3rem }
