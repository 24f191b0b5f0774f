{"records":{"queen-16":{"marks":[{"entry":2,"notes":{"bits":31}},{"notes":{"bits":15}},{"notes":{"bits":7}},{"notes":{"bits":15}},{"notes":{"bits":15}},{"notes":{"bits":15}},{"notes":{"bits":15}},{"entry":3,"notes":{"bits":8}},{"notes":{"bits":7}},{"notes":{"bits":7}},{"notes":{"bits":7}},{"notes":{"bits":31}},{"notes":{"bits":15}},{"notes":{"bits":15}},{"notes":{"bits":7}},{"notes":{"bits":15}},{"notes":{"bits":7}},{"notes":{"bits":15}},{"notes":{"bits":7}}],"is_solved":false}},"last":{"level":"queen","number":16}}
