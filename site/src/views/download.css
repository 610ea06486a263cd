#no-calendar { display: flex; gap: 0.5rem; align-items: start; justify-content: space-between; margin: 0; outline: 0 }
#no-calendar > button { flex: none }
p { margin: 0 }
.row { margin-top: 0.5rem }
