input { height: 3.2rem }
.settling { pointer-events: none }
