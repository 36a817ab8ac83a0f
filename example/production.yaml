api:
  timeout: 5s
db:
  pool: 30
workers:
  - name: search
    replicas: 6
    memory: 1024MiB
  - name: mail
    replicas: 2
