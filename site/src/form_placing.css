.alert.danger { max-width: none }
.question { display: grid; gap: 0.5rem; overflow-wrap: anywhere }
