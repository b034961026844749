------formdata-undici-027794058818
Content-Disposition: form-data; name="driver"

Ann
------formdata-undici-027794058818
Content-Disposition: form-data; name="cover"

basic
------formdata-undici-027794058818
Content-Disposition: form-data; name="cover"

full
------formdata-undici-027794058818--
