
108460721 18032 5 3 15639
