# This formula treats 21, 31 and so on like 1, which the new categories for French don't.
msgid ""
msgstr ""
"Language: fr\n"
"Content-Type: text/plain; charset=UTF-8\n"
"Plural-Forms: nplurals=2; plural=n%10 != 1 || n%100 == 11;\n"

#, c-format
msgid "%d file"
msgid_plural "%d files"
msgstr[0] "%d fichier"
msgstr[1] "%d fichiers"

#, c-format
msgid "Hello, %s!"
msgstr "Bonjour, %s !"
