†*ª6ùXdm¶IÞcfEheronEbirdsDhomefEbirdsDhomeEpromobEheronàhEheronEbirdsDhomeEpromo`§Þ¬Ž¹Eheron„¬|Svk<‘`Iheron.jpg`Ebirds„¬|Svk<‘aEheronEBirds`Dhome„¬|Svk<‘`DHomeaEbirdsEbirds„¬|Svk<‘aEpromoIBuy birds`Dhome„¬|Svk<‘`DShopbEbirdsEpromoEpromo„¬|Svk<‘`DSale`Eheron„¬|Svk<‘`Junfinished`