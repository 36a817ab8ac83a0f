Drift
  production.yaml:2
    api.timeout
      staging     "30s" (base.yaml:4)
      production  "5s" (production.yaml:2)
    db.url, built from api.timeout
      staging     "postgres://shop:<hidden>@db.staging.shop.example/orders?timeout=30s" (base.yaml:8)
      production  "postgres://shop:<hidden>@db.shop.example/orders?timeout=5s" (base.yaml:8)
  staging.yaml:4
    uploads.max_size
      staging     "20MB" (staging.yaml:4)
      production  not set

Broken expectations
  base.yaml:10
    payments.account, the same in both
      staging     "acct-sandbox" (base.yaml:10)
      production  "acct-sandbox" (base.yaml:10)
      breaks      must-differ payments.account (expected.rules:4)
  production.yaml:10
    workers[mail].replicas
      staging     "1" (base.yaml:13)
      production  "2" (production.yaml:10)
      breaks      scale workers[*].replicas 3 (expected.rules:6)

Expected differences
  domain: "staging.shop.example" -> "shop.example" (expected.rules:3)
  api.url: "https://api.staging.shop.example/v2" -> "https://api.shop.example/v2" (built from domain)
  db.host: "db.staging.shop.example" -> "db.shop.example" (built from domain)
  db.pool: "10" -> "30" (expected.rules:5)
  db.password: <hidden> -> <hidden> (expected.rules:2)
  workers[search].replicas: "2" -> "6" (expected.rules:6)
  debug_toolbar: "true" -> not set (expected.rules:7)

4 same, 7 expected, 3 drifted, 2 broken
