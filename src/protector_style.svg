<style>
.if-protected { fill: #0b5fcc }
.worn { fill: #cfe3ff; stroke: #0b5fcc }
.worn-name { fill: #08428e }
</style>
