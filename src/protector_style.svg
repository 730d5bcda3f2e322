<style>
.if-protected { fill: #0b5fcc }
</style>
