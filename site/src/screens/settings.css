.settings { max-width: 40rem }
form { max-width: none }
p { margin: 0 }
