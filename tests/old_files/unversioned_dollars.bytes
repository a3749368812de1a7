‡*ª6ùXdm6§¶IŞabCteabCteab„,KIŞÉê`aCteabCtea`£Ş¬¹Ctea„¬|Svk<‘`nN`Ctea„¬|Svk<‘`nN`Ctea„¬|Svk<‘`nN`