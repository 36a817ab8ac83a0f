domain: shop.example
api:
  url: https://api.${domain}/v2
  timeout: 30s
db:
  host: db.${domain}
  pool: 10
  url: postgres://shop:${db.password}@${db.host}/orders?timeout=${api.timeout}
payments:
  account: acct-sandbox
workers:
  - name: mail
    replicas: 1
    memory: 512MiB
  - name: search
    replicas: 2
    memory: 1GiB
