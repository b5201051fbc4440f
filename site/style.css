@import "stet/look";

@palette { color: #d4502a; gray: warm }

.camp { display: grid; grid-template-columns: minmax(0, 1fr) 23rem }
.stage { position: relative; height: 100dvh }
.stage canvas { display: block; width: 100%; height: 100% }
