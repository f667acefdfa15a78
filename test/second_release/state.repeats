_ìP^ó@M¶®ê¿7E_¡rµÌzZFŒ>«lü‹L<ñçÅ