domain: staging.shop.example
debug_toolbar: true
uploads:
  max_size: 20MB
