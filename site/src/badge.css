.mark { display: grid; place-items: center; width: 1.5rem; height: 1.5rem; border-radius: 7px; font-weight: 800 }
