.sky { position: relative; overflow: hidden; background: linear-gradient(#d9b3d0, #ffc59a 35%) }
.day { position: absolute; inset: 0; background: linear-gradient(#8ccbee, #e6f4f1 40%); transition: opacity 1.5s }

svg { position: relative; display: block; width: min(100%, 1100px, max(112vh, 30rem)); height: auto; margin: 0 auto; overflow: visible }

.sun { fill: #fff7d1; transition: translate 1.5s ease-in-out }
.houses { fill: #d99f8c }
.arch { fill: #c98c7d }
.windows { stroke: #fbe3c0; stroke-width: 7; stroke-linecap: round }
.ground { fill: #ead2ab }

/* On a narrow screen the title needs a strip of sky to itself. */
@media (max-width: 52rem), (max-height: 42rem) {
  .sky { padding-top: 2.4rem }
}
