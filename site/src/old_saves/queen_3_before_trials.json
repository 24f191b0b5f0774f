{"records":{"queen-3":{"marks":[{"notes":{"bits":31}},{"notes":{"bits":15}},{"notes":{"bits":7}},{"notes":{"bits":15}},{"entry":0,"notes":{"bits":7}},{"notes":{"bits":7}},{"notes":{"bits":15}},{"notes":{"bits":7}},{"notes":{"bits":15}},{"notes":{"bits":7}},{"notes":{"bits":7}},{"notes":{"bits":31}},{"notes":{"bits":15}},{"notes":{"bits":15}},{"notes":{"bits":7}},{"notes":{"bits":15}},{"notes":{"bits":31}},{"notes":{"bits":15}},{"notes":{"bits":7}}],"is_solved":false}},"last":{"level":"queen","number":3}}
