.stripes { fill: url(#stripes) }
.gingham { fill: url(#gingham) }
.dots { fill: url(#dots) }
