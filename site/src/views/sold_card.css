.price { display: flex; align-items: center; justify-content: space-between; font-size: 1.6rem }
