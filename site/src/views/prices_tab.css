.price-field { width: 7rem; text-align: end; }
