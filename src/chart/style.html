<style>
text { font-family: "Helvetica Neue", Arial, sans-serif; fill: #26292c; font-size: 13px }
.title { font-size: 30px; font-weight: bold }
.heading { font-size: 18px; font-weight: bold }
.strong, .alarm { font-size: 14px; font-weight: bold }
.alarm { fill: #b92b22 }
.note { font-size: 11.5px; fill: #686c70 }
.label, .inverse { font-size: 12px }
.inverse { fill: #fff; font-weight: bold }
.normal { stroke: #fff; stroke-width: 1.5; stroke-dasharray: 5 4 }
.trend { fill: none; stroke-width: 1.5 }
</style>
