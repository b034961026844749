------formdata-undici-045614559062
Content-Disposition: form-data; name="driver"

Ann
------formdata-undici-045614559062
Content-Disposition: form-data; name="driver"

Bob
------formdata-undici-045614559062
Content-Disposition: form-data; name="cover"

full
------formdata-undici-045614559062
Content-Disposition: form-data; name="licence"; filename="licence.txt"
Content-Type: text/plain

A scan of 