.booths > button { justify-self: start }
.booths p { max-width: none; margin: 0 }
.places { display: grid; grid-template-columns: repeat(auto-fill, minmax(9rem, 1fr)); gap: 1rem; align-items: start }
.places:empty { display: none }
.place { display: grid; grid-template-columns: minmax(0, 1fr) auto; align-items: start }
.place button { margin-top: 1.6rem }
