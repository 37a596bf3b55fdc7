.photo { display: block; width: 100% }
