{"records":{"queen-12":{"marks":[{"notes":{"bits":2}},{"entry":0,"notes":{"bits":1}},{"notes":{"bits":4}},{"notes":{"bits":8}},{"notes":{"bits":2}},{"notes":{"bits":2}},{"notes":{"bits":8}},{"notes":{"bits":2}},{"notes":{"bits":2}},{"notes":{"bits":4}},{"notes":{"bits":1}},{"notes":{"bits":4}},{"notes":{"bits":2}},{"notes":{"bits":1}},{"notes":{"bits":1}},{"notes":{"bits":1}},{"notes":{"bits":2}},{"notes":{"bits":4}},{"notes":{"bits":2}}],"is_solved":true},"queen-3":{"marks":[{"entry":2,"notes":{"bits":31}},{"notes":{"bits":15}},{"notes":{"bits":7}},{"notes":{"bits":15}},{"notes":{"bits":7}},{"notes":{"bits":7}},{"notes":{"bits":15}},{"notes":{"bits":7}},{"notes":{"bits":15}},{"notes":{"bits":7}},{"notes":{"bits":7}},{"notes":{"bits":31}},{"notes":{"bits":15}},{"notes":{"bits":15}},{"notes":{"bits":7}},{"notes":{"bits":15}},{"notes":{"bits":31}},{"notes":{"bits":15}},{"notes":{"bits":7}}],"is_solved":false}},"last":{"level":"queen","number":3}}
